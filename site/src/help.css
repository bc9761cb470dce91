.help { width: 56rem; max-width: calc(100vw - 1rem) }
header { display: flex; align-items: center; justify-content: space-between }
h2 { margin: 0; font-size: 1.4rem }
h3 { margin: 0 0 0.2rem; font-size: 1.1rem }
p, ol { margin: 0 0 0.6rem }
ol { display: grid; gap: 0.3rem; padding-left: 1.2rem }
b, dt { color: var(--gold) }

.pages { display: grid; grid-template-columns: repeat(auto-fit, minmax(min(19rem, 100%), 1fr)); gap: 1rem 2.5rem; font-size: 0.87rem }
.tastes { display: grid; grid-template-columns: auto 1fr; gap: 0 1rem; margin: 0 }
dd { grid-column: 2; margin: 0 }
dt, dt + dd { margin-top: 0.5rem }

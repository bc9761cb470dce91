.past { grid-column: 1 / -1 }
ol { display: grid; grid-template-columns: repeat(auto-fill, minmax(clamp(6.5rem, 11vw, 9rem), 1fr)); gap: 0.4rem; margin: 0; padding: 0; list-style: none }
li { padding: 0.3rem; border-radius: 0.55rem; background: var(--card); color: var(--wood) }
.best { box-shadow: inset 0 0 0 1px var(--wood) }
.caption { display: flex; flex-wrap: wrap; justify-content: space-between; gap: 0 0.3rem; margin: 0.2rem 0.2rem 0; font-size: 0.75rem }
.caption span { color: var(--foreground) }
.admirers { margin: 0 0.2rem; color: var(--muted-foreground); font-size: 0.75rem }
.admirers span { color: var(--voice) }

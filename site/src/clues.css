.unheard { aspect-ratio: 126 / 60; border: 1px dashed var(--border); border-radius: 0.4rem }

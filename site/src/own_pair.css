.buttons { display: flex; flex-wrap: wrap; gap: 0.5rem; margin-bottom: 0.9rem }
.buttons:not(:has(button)) { display: none }
.missing { margin: 0; padding: 1.5rem 1rem; border: 1px dashed var(--line); border-radius: var(--radius); color: #d9dae6; font: 1.08rem/1.45 var(--font-heading); text-align: center }
.missing b { display: block; color: var(--handle) }
.address.open { margin-bottom: 0.9rem }
.address p { margin: 0; color: var(--muted-foreground); font-size: 0.85rem }
.address textarea { width: 100%; min-height: 0; margin-top: 0.3rem; font-family: ui-monospace, monospace; word-break: break-all; resize: none }

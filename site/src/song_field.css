textarea { min-height: 4lh; max-height: 30vh; font-size: 1rem }

.refusal { max-height: 3lh; margin: 0; overflow: auto; overflow-wrap: anywhere; color: var(--brass) }

.help { color: var(--faint); font-size: 0.8125rem }
.help p { margin: 0.25rem 0 0 }
.kinds { color: var(--ivory) }

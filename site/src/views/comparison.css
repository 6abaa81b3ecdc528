.author { font-weight: 600 }
.note { display: block; color: var(--muted-foreground); font-size: 0.75rem }
.differs { color: var(--destructive) }

.field { margin-inline: -0.25rem; padding: 0.1rem 0.25rem; border-radius: 3px }
.different { background: var(--destructive-soft); color: var(--destructive); font-weight: 600 }
.variant { background: var(--warning-soft) }
.withdrawn { color: var(--muted-foreground); text-decoration: line-through }
.truth { font-style: italic }

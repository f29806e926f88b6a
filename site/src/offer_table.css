.email { display: block; overflow-wrap: anywhere; color: var(--muted-foreground) }

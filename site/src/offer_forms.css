.sealed { display: flex; gap: .5rem; font-size: .85rem }
.sealed :global(svg) { flex: none; margin-top: .2em }
.editor { flex: 1 1 18rem }

.baker-note, .neighbor-note { font: italic 1.1em var(--font-heading); color: var(--muted-foreground); overflow-wrap: anywhere }
.neighbor-note { font-size: 1em }

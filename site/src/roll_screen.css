.heading { --gap: .4rem }
.teams { --gap: .4rem }
.teams > [aria-current] { background: var(--foreground); color: var(--background) }

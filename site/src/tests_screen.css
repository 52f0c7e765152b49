.title { color: inherit; text-decoration: none }
.title:hover { color: var(--primary-text); text-decoration: underline }
.byline { padding-top: .25rem }

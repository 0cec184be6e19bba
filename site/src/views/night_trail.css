.caption { margin-top: 12px }
.caption p { font: italic 1.35rem var(--font-heading) }

.aim { display: flex; align-items: center; gap: 8px; margin-left: auto; font-weight: 600; white-space: nowrap }
.aim select { background-color: #fffdf6; color: var(--ink) }

section { overflow-y: auto; border-top: 1px solid var(--border); outline: none }

.rows {
  display: grid;
  gap: 6px;
  padding: 10px 16px 20px;
}

header { display: flex; align-items: center; min-height: 30px }
h2 { flex: 1; margin: 0; font-size: 0.95rem }
p { font-size: 13px }
header + p { margin: -4px 0 4px }
select { grid-column: span 2; width: 100%; min-height: 28px; padding-block: 0 }
ul { display: grid; gap: 8px; margin: 0; padding: 0; color: var(--muted-foreground); list-style: none }
strong { color: var(--foreground) }

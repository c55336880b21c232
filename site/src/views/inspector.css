section { overflow-y: auto; border-top: 1px solid var(--border); outline: none }

.rows {
  display: grid;
  gap: 6px;
  padding: 10px 16px 20px;
}

header { display: flex; align-items: center; min-height: 30px }
h2 { flex: 1; margin: 0; font-size: 0.95rem }
p { font-size: 13px }
header + p { margin: -4px 0 4px }
select { grid-column: span 2; width: 100%; min-height: 28px; padding-block: 0 }
ul { display: grid; gap: 8px; margin: 0; padding: 0; color: var(--muted-foreground); list-style: none }
strong { color: var(--foreground) }

.trials { display: flex; align-items: center; justify-content: space-between }

/* An input that's wired has a button beside it. */
.inputs { display: grid; grid-template-columns: minmax(0, 1fr) 28px; align-items: center; gap: 6px 4px }
.inputs:empty { display: none }
.inputs label { grid-column: 1 }

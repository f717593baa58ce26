select { width: 22rem; max-width: 100% }

.map {
  overflow: hidden;
  border: 1px solid var(--border);
  border-radius: var(--radius);
  background: radial-gradient(var(--border) 1px, transparent 1px) 0 0 / 20px 20px;
}
.map svg[viewBox] { display: block; width: 100%; height: auto; min-height: 55vh }

.line { fill: none; stroke: var(--input); stroke-width: 1.5 }
.line.unsound { stroke: var(--warning-mark); stroke-width: 2.5; stroke-dasharray: 7 4 }

.box rect { fill: var(--card); stroke: var(--input) }
.box.primary rect { fill: var(--selected); stroke: var(--primary-text) }
.box.warning rect { fill: var(--warning-soft); stroke: var(--warning-mark) }
.box.danger rect { fill: var(--destructive-soft); stroke: var(--destructive) }
.box a { color: inherit; text-decoration: none }
.box a:is(:hover, :focus-visible) rect { stroke-width: 2.5 }
.box text { fill: var(--foreground); font-size: 13px }
.box .label { font: 600 12px ui-monospace, monospace }
.box .standing { fill: currentColor; font-size: 12px; font-weight: 600 }

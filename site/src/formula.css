.formula {
  display: flex;
  flex-wrap: wrap;
  gap: 0.25rem 0.6rem;
  align-items: center;
  justify-content: center;
  min-height: 3.6rem;
  margin: 0;
  font: 1.15rem / 1.25 var(--font-heading);
  font-variant-numeric: lining-nums tabular-nums;
}
.formula strong { font-size: 1.35rem }
.formula small { color: var(--muted-foreground); font-size: 1rem }
.stacked { position: relative; display: inline-grid; text-align: center }
.stacked > :last-child { border-top: 1.5px solid }

.gauge { display: flex; height: 0.7rem; margin: 0.3rem 0 0.5rem }

span {
  position: relative;
  flex: 0 1 0.5rem;
  background: linear-gradient(to right, var(--mark) 75%, transparent 0);
  --mark: color-mix(in srgb, var(--party) 20%, var(--card));
}

.taken { --mark: var(--party) }
.extra { --mark: var(--destructive); margin-top: -0.2rem }

.in-range::after {
  content: "";
  position: absolute;
  inset: calc(100% + 2px) 12% auto -13%;
  border-top: 2px solid var(--foreground);
}

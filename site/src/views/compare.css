.choices { display: grid; grid-template-columns: repeat(auto-fit, minmax(14rem, 1fr)); gap: 0.75rem }
select { width: 100%; min-width: 0 }
figure { margin: 0 }
.title { font-weight: 600; overflow-wrap: anywhere }
.title.across { text-align: end }
.plot { position: relative; height: 20rem; margin: 1.25rem 2rem 2rem 4rem }

.tick { position: absolute; color: var(--muted-foreground); font-size: 0.75rem }
.tick span { position: absolute; white-space: nowrap }
.tick.across { height: 100%; border-left: 1px solid var(--border) }
.tick.across span { top: 100%; translate: -50% 0.5rem }
.tick.up { width: 100%; border-top: 1px solid var(--border) }
.tick.up span { right: 100%; translate: -0.6rem -50% }

.dot {
  position: absolute;
  width: 14px;
  height: 14px;
  border: 1.5px solid var(--sheet);
  border-radius: 50%;
  background: color-mix(in srgb, var(--kept) 85%, transparent);
  translate: -50% 50%;
}

.dot:hover, .dot:focus { z-index: 1; background: var(--foreground) }
figure:not(:has(:focus-visible)) .keys { visibility: hidden }

/* This is enough to bring the page back to its top. */
h2 { scroll-margin-top: 16rem }

.map {
  display: grid;
  grid-template: "left center right" / minmax(0, 1fr) 11.5rem minmax(0, 1fr);
  align-items: center;
}

.center {
  grid-area: center;
  z-index: 1;
  display: grid;
  grid-template-columns: minmax(0, 1fr);
  gap: 0.5rem;
  align-content: center;
  min-height: 12rem;
  padding: 1rem 0.875rem;
  border-radius: 14px;
  background: #14443f;
  color: #f3fbf9;
  box-shadow: 0 10px 24px -10px rgb(0 30 25 / 55%);
  overflow-wrap: anywhere;
}

.center h3 { font-size: 1.2rem; line-height: 1.2 }
.center p { color: #b9dad5; font-size: 0.8rem }
.center ul { display: grid; gap: 3px; max-height: 14rem; margin: 0; padding: 0; overflow-y: auto; list-style: none }

.center li {
  display: flex;
  align-items: center;
  justify-content: space-between;
  padding: 0.2rem 0.45rem;
  border-radius: 6px;
  color: #b9dad5;
  font: 0.78rem ui-monospace, monospace;
}

.center li.linked { background: rgb(255 255 255 / 15%); color: white }

.coincidences { display: flex; flex-wrap: wrap; gap: 0.25rem 0.75rem; align-items: baseline; color: var(--muted-foreground) }

@media (max-width: 54rem) {
  .map { grid-template: "center" "left" "right" / minmax(0, 1fr) }
  .center { min-height: 0; margin-bottom: 0.25rem }
}

.page {
  display: grid;
  grid-template-columns: minmax(0, 1fr);
  gap: 12px 24px;
  align-items: start;
  max-width: 1480px;
  margin: auto;
  color: var(--ink);
  background: none;
  padding: 18px clamp(12px, 2.5vw, 32px) 40px;
}

.masthead { grid-column: 1 / -1; display: flex; flex-wrap: wrap; align-items: center; justify-content: space-between; gap: 8px }
h1 { font-size: clamp(1.6rem, 3.2vw, 2.4rem); line-height: 1.1 }
h1 em { color: var(--primary); text-shadow: 4px 2px 1px #c9a8f088 }
main { display: grid; grid-template-columns: minmax(0, 1fr); gap: 12px }

@media (min-width: 960px) {
  .page { grid-template-columns: minmax(0, 1fr) 20rem }
}

/* This keeps to the foot of the window. It comes after the page, so it moves no button when it
   appears, and whatever it covers can be scrolled out from under it. */
.unsaved {
  position: sticky;
  bottom: 0;
  z-index: 1;
  padding: 8px 12px;
  border-top: 2px solid;
  text-align: center;
  font-weight: 600;
  background: #fde0d8;
  color: #9c2b14;
}

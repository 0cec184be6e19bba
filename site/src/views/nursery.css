.youngster { position: relative; display: flex; flex-direction: column; gap: 4px; padding: 12px 14px }
header { display: flex; flex-wrap: wrap; align-items: center; gap: 2px 10px }

/* The features stay beside the name, however many there are, unless it leaves them no room. */
header :global(.features) { flex: 1 1 7rem }

h2 { font-size: 1.3rem }
.news { font-size: 0.85rem; color: var(--muted-foreground) }

/* In a narrow card the buttons wrap, and leave room between their rows for the Best tag. */
footer { display: flex; flex-wrap: wrap; align-items: center; gap: 0.9rem 6px; min-height: 3.7rem }

.onward { display: flex; margin: 14px auto 0 }

/* A leaf has room for its longest odds, so that new ones don't make the row wrap. */
.leaf {
  flex: 1 1 5.25rem;
  flex-direction: column;
  gap: 0;
  height: auto;
  padding: 5px 2px;
  border-radius: 18px 4px;
  line-height: 1.15;
  background: #d5ecb3;
  color: #2c4f14;
}

.leaf span { display: flex; align-items: center; gap: 3px; font-weight: 600; font-size: 0.85rem }
.leaf small { font-size: 0.75rem; color: inherit }
.leaf.risky { background: #f3ecd6; color: #54482a }
.leaf.risky .odds { color: #9c2b14 }
.leaf.spent { filter: grayscale(1) }
.leaf[aria-disabled="false"]:hover, .raise:enabled:hover { filter: brightness(0.94) }

/* Raise keeps to the far end, so that half of a double click can't land on the seats that follow it. */
.raise { align-self: stretch; height: auto; min-height: 2.75rem; margin-left: auto; background: var(--primary); color: white }

/* Advice comes and goes without moving a button. */
.guidance { display: flex; align-items: center; justify-content: space-between; margin-bottom: 8px; font-size: 0.85rem }
.advised { position: relative; box-shadow: 0 0 0 3px var(--ink) }

.advised .best {
  position: absolute;
  top: -0.8rem;
  left: 50%;
  translate: -50%;
  display: flex;
  align-items: center;
  gap: 2px;
  padding: 0 6px;
  border-radius: 1rem;
  font-size: 0.7rem;
  font-weight: 600;
  line-height: 1rem;
  background: var(--ink);
  color: #ffe58a;
}

/* Chewing moves no button, and leaves the new odds easy to read. */
.chewing { --ripple: 0.125s }
.chewing .leaf:not(.spent) { opacity: 1; filter: saturate(0.4) }

.munch {
  position: absolute;
  top: -0.7rem;
  left: 50%;
  translate: -50%;
  padding: 1px 10px;
  border-radius: 1rem;
  font-size: 0.8rem;
  font-weight: 600;
  background: #2c4f14;
  color: white;
  pointer-events: none;
}

/* An egg rocks and bursts, and the youngster springs out of it. */
.hatching { position: relative; margin-block: auto }
.youngster:nth-child(2) { --wait: 0.15s }
.youngster:nth-child(3) { --wait: 0.3s }
.youngster:nth-child(4) { --wait: 0.45s }
.fresh .hatchling { animation: spring 0.5s calc(0.55s + var(--wait, 0s)) cubic-bezier(0.3, 1.4, 0.6, 1) backwards }
.fresh .egg { animation: burst 0.75s var(--wait, 0s) backwards }

.egg {
  position: absolute;
  inset: 0;
  width: 64px;
  height: 82px;
  margin: auto;
  border: 2px solid var(--ink);
  border-radius: 50% / 60% 60% 40% 40%;
  background: radial-gradient(#bf98ee 3px, transparent 4px) 0 0 / 17px 19px, #f6eeff;
  opacity: 0;
  pointer-events: none;
}

@keyframes spring { from { scale: 0.1 0.4; opacity: 0 } }

@keyframes burst {
  0% { opacity: 1 }
  25% { rotate: -14deg }
  50% { rotate: 14deg }
  75% { rotate: -8deg; scale: 1; opacity: 1 }
  100% { scale: 1.6 }
}

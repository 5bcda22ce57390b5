header { display: flex; flex-wrap: wrap; align-items: center; justify-content: space-between; gap: 12px 24px }
hgroup { flex: 1 1 16rem }

.stamp {
  display: grid;
  justify-items: center;
  margin-inline-end: 8px;
  padding: 6px 16px;
  border: 5px double currentColor;
  border-radius: 10px;
  color: var(--all-clear);
  font: 700 1.4rem var(--font-heading);
  text-transform: uppercase;
  rotate: -5deg;
  animation: thump 0.35s 0.3s backwards ease-in;
}

.stamp.poor { color: var(--alarm) }
@keyframes thump { from { scale: 2.2; opacity: 0 } }

.totals { display: grid; grid-template-columns: repeat(3, 1fr); gap: 8px; margin: 0; padding: 8px 0; border-block: 1px solid #dfd2b8; text-align: center }
dt { color: var(--faded); font-size: 0.8rem; font-weight: 400 }
dd { margin: 0; font: 700 1.35rem var(--font-heading) }

h3 { margin: 0; font-size: 1.05rem }
small { color: var(--faded); font: 400 0.8rem var(--font-sans) }

ul { display: grid; grid-template-columns: repeat(auto-fit, minmax(min(22rem, 100%), 1fr)); gap: 10px 24px; margin: 0; padding: 0; list-style: none }
li { display: grid; grid-template-columns: 34px 1fr 110px; align-items: center; gap: 10px; margin: 0 }
li svg { overflow: visible }
.remark, .rescue { margin: 0; color: #2b3f86; font: italic 0.88rem/1.3 Georgia, serif }

@media (max-width: 560px) {
  .stamp { margin-inline: auto; font-size: 1.1rem }
  li { grid-template-columns: 30px 1fr 80px; gap: 8px }
  footer button { flex: 1; padding-inline: 6px; font-size: 0.82rem }
}

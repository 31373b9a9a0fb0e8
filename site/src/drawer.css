/* The sides are beech, like the hoop. */
.drawer {
  --grain: repeating-linear-gradient(178deg, #6b41200f 0 2px, transparent 2px 7px, #fff3 7px 8px, transparent 8px 13px);
  display: flex;
  flex-direction: column-reverse;
  gap: 0;
  width: min(33rem, 100%);
  max-width: none;
  max-height: calc(100dvh - 1rem);
  margin: 0 auto auto;
  padding: 0;
  border: 0;
  border-radius: 0;
  overflow: visible;
  font-family: Georgia, serif;
  color: #3a2e28;
  background: none;
  box-shadow: none;
}

.drawer::backdrop { background: #2a1c1080; backdrop-filter: none; }

@media (prefers-reduced-motion: no-preference) {
  .drawer { animation: pull-out 0.25s ease-out; }
}

@keyframes pull-out { from { translate: 0 -100%; } }

.front {
  display: grid;
  flex: none;
  grid-template-columns: 1fr auto 1fr;
  align-items: center;
  margin: 0;
  padding: 0.4rem 0.9rem;
  border-radius: 4px 4px 8px 8px;
  background: var(--grain), linear-gradient(#e8c48a 0 5px, #a8763c 5px 7px, #c8955a 7px, #b98548);
  box-shadow: 0 6px 14px #1c100880;
}

h2 {
  justify-self: start;
  margin: 0;
  padding: 0.15rem 0.6rem;
  border: 3px ridge #dcae4e;
  font: italic 1rem Georgia, serif;
  background: #fffaf0;
}

.knob {
  width: 3.2rem;
  height: 3.2rem;
  margin-top: 0.35rem;
  border-radius: 50%;
  font-size: 0.8rem;
  text-align: center;
  color: #3a2e28;
  background: radial-gradient(circle at 35% 30%, #fbe9b0, #dcae4e 60%, #9a7020);
  box-shadow: 0 3px 5px #40301cb0;
}

/* It's lined with spotted paper. */
.lining {
  min-height: 0;
  margin: 0 0.3rem;
  padding: 0.4rem min(1rem, 2vw);
  border-inline: min(0.8rem, 2vw) solid #d9ac6c;
  outline: none;
  overflow-y: auto;
  scrollbar-width: thin;
  list-style: none;
  background:
    radial-gradient(#b8362e38 1.5px, transparent 2.2px) 0 0 / 22px 22px local,
    radial-gradient(#3f7a6438 1.5px, transparent 2.2px) 11px 11px / 22px 22px local,
    #eadfc6;
  box-shadow: inset 0 0 14px #40301c99, 0 0 0 1px #8a5c2c, 0 4px 14px #1c100880;
}

.bare p { margin: 3rem 1rem; padding: 1.2rem; font-style: italic; text-align: center; }

.trip { position: relative; display: flex; gap: min(1rem, 1.5vw); align-items: center; margin: 0; padding: 0.5rem 0; }
.trip svg { flex: none; width: 46%; height: auto; stroke-width: 2.5; stroke-linejoin: round; filter: drop-shadow(0 2px 2px #40301c99); }
.trip .tape { flex: 1; min-width: 0; padding: 0.7rem min(1rem, 3.5vw); outline-color: #b9a584; }
.trip:hover .tape { outline-color: #3a2e28; }
.trip[aria-current] .tape { outline: 2px dashed #c9372f; }
.trip p { margin: 0; font-size: 0.9rem; line-height: 1.35; }

.name { display: flex; flex-wrap: wrap; gap: 0 0.5rem; align-items: center; justify-content: space-between; }
.name button { font-size: 1.15rem; color: #b8362e; scroll-margin-block: 3rem 8rem; }

/* A press anywhere on a trip chooses it. */
.name button::after { content: ""; position: absolute; inset: 0; }

.pin { padding: 0 0.5rem; border-radius: 2px; font-size: 0.8rem; font-style: italic; color: #fffaf0; background: #b8362e; }

.deeds { display: flex; flex-wrap: wrap; gap: 0.3rem; margin-top: 0.4rem; }
.deeds button { position: relative; padding-inline: min(0.6rem, 1.6vw); font-size: 0.8rem; background: #f3ebd8; }

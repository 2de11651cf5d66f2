.bench { display: grid; grid-template-columns: repeat(7, minmax(0, 1fr)) }

.member {
  display: grid;
  grid-template: auto 1fr / minmax(0, 1fr);
  gap: 0;
  align-items: stretch;
  padding: 0;
  border-radius: 0;
  background: none;
  cursor: pointer;
  touch-action: manipulation;
}

.member:disabled { opacity: 1; cursor: default }
.member:hover { background: radial-gradient(closest-side, #ffe9b022, transparent) }
.member[aria-pressed="true"] { background: radial-gradient(closest-side, #ffd97a66, transparent) }
.member:focus-visible { outline: 2px solid var(--brass); outline-offset: -2px }

.panel {
  display: flex;
  flex-direction: column;
  align-items: center;
  gap: 3px;
  min-height: 3.9rem;
  padding: 7px 5% 4px;
  border-top: 6px solid #84562f;
  background: linear-gradient(var(--oak), #472b19);
  box-shadow: inset -1px 0 #0004, inset 0 3px 4px #0005;
}

.nameplate {
  width: 100%;
  border-radius: 3px;
  background: var(--dark-oak);
  color: #ead9b4;
  font-size: clamp(0.68rem, 1.9cqw, 1rem);
  font-weight: 700;
  line-height: 1.6;
  text-align: center;
  white-space: nowrap;
  transition: background 0.2s, color 0.2s;
}

.nameplate small { color: inherit; font-size: 0.85em; font-weight: 400 }
[aria-pressed="true"] .nameplate { background: var(--brass); color: var(--ink) }

.note {
  color: #ffe08a;
  font-size: clamp(0.68rem, 1.7cqw, 0.9rem);
  line-height: 1;
  white-space: nowrap;
}

@media (width < 42rem) {
  .nameplate small { display: none }
}

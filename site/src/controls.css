.controls { display: grid; gap: 0.85rem; align-content: center; }
p { display: flex; justify-content: space-between; margin: 0 0.75rem; color: var(--faint); }

#hold {
  display: grid;
  place-content: center;
  gap: 0;
  width: 100%;
  height: 4.75rem;
  border-radius: 1.5rem;
  background: linear-gradient(#ffd479, #f3a22e);
  box-shadow: 0 5px 0 #9a5c12, 0 10px 36px rgb(255 176 48 / 0.2);
  color: #2c1704;
  text-align: center;
  transition: translate 80ms, box-shadow 80ms;
  touch-action: none;
  user-select: none;
  -webkit-user-select: none;
  -webkit-touch-callout: none;
}

#hold:focus-visible { outline: 2px solid rgb(255 226 160 / 0.6); outline-offset: 6px; }
#hold[aria-pressed="true"] { translate: 0 4px; box-shadow: 0 1px 0 #9a5c12, 0 0 48px rgb(255 176 48 / 0.55); }
strong { font-size: 1.35rem; line-height: 1.2; }
small { color: inherit; }

@media (pointer: coarse) {
  small { display: none; }
}

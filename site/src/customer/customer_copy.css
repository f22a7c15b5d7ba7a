@media screen {
  .customer-copy { display: grid; grid-template-columns: minmax(0, 1fr); gap: 1.25rem; align-items: start; }
}

@media screen and (min-width: 60rem) {
  .customer-copy { grid-template-columns: 20rem minmax(0, 52rem); justify-content: center; }
}

@media print {
  section.controls { display: none; }
}

fieldset { gap: 0.35rem; margin-block: 0.4rem; }
fieldset label { display: flex; width: 100%; font-weight: 400; }
fieldset small { margin-inline-start: auto; }

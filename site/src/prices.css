.prices { display: grid; grid-template-columns: minmax(0, 1fr); gap: 1.25rem; align-items: start; }

@media (min-width: 60rem) {
  .prices { grid-template-columns: 22rem minmax(0, 50rem); justify-content: center; }
}

.own-price { width: 5.5rem; text-align: end; }

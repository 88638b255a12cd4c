.extension { display: flex; align-items: center }
.extension > div { max-width: 20rem; margin-inline-end: 0.5rem; overflow-wrap: anywhere }
.extension button { flex: none }
small { display: block }

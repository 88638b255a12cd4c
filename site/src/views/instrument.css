.extension { display: flex; flex-wrap: wrap; align-items: center }
.extension > div { flex: 1 1 10rem; max-width: 20rem; margin-inline-end: 0.5rem; overflow-wrap: anywhere }
small { display: block }

p { max-width: none; margin: 0 }
.alert { display: flex; flex-wrap: wrap; align-items: center; gap: 0.5rem 1rem }
.alert p { flex: 1 1 20rem }

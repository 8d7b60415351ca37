.warnings { display: grid; gap: 0.5rem; padding: 0; list-style: none }
li { --reason-size: 2.5rem; display: flex; flex-wrap: wrap; gap: 0.75rem; align-items: center; margin: 0 }
li > div { flex: 1 1 12rem; overflow-wrap: anywhere }
p { margin: 0 }

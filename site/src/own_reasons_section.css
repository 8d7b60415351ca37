li { --reason-size: 2.5rem; flex-wrap: wrap; overflow-wrap: anywhere }
li > div { flex: 1 1 6rem }
.photo { --reason-size: 4rem; margin-block: 1rem }

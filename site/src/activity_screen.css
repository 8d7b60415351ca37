.subject :is(h1, p) { margin: 0 }
.subject { --picture-size: 6rem; display: flex; flex: 1 1 18rem; gap: 1.25rem; align-items: center }
.subject > div { display: grid; gap: 0.5rem; overflow-wrap: anywhere }
.latest { display: flex; flex-wrap: wrap; gap: 0.4rem; align-items: center }
.said { display: grid; gap: 0.25rem; justify-items: end }
.earlier { white-space: normal; overflow-wrap: anywhere }

.picture {
  --size: var(--picture-size, 3rem);
  display: grid;
  flex: none;
  place-items: center;
  width: var(--size);
  height: var(--size);
  border-radius: 22%;
  font-size: calc(var(--size) * 0.56);
  line-height: 1;
}
.outing { background: light-dark(#e3edf6, #243241) }
.meal { background: light-dark(#f8ecdc, #3d3224) }
.home { background: light-dark(#ece7f5, #322b42) }

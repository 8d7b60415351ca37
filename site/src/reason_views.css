.reason-picture {
  --size: var(--reason-size, 1.5rem);
  display: grid;
  flex: none;
  place-items: center;
  width: var(--size);
  height: var(--size);
  border-radius: 22%;
  font-size: calc(var(--size) * 0.8);
  line-height: 1;
}
.reason { display: inline-flex; gap: 0.35em; align-items: center; color: var(--foreground); font-weight: 600 }
.words { overflow-wrap: anywhere }

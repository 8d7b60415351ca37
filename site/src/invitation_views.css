p { margin: 0 }
.invitation {
  display: flex;
  flex-wrap: wrap;
  gap: 0.75rem;
  align-items: center;
  justify-content: space-between;
  padding: 1rem;
  border: 1px dashed var(--input);
  border-radius: var(--radius);
}
.invitation p { display: grid }
code { font-size: 1.15rem; white-space: nowrap; user-select: all }

section { scroll-margin-top: 5rem }
form { max-width: none }
.approve {
  display: flex;
  align-items: center;
  gap: .6rem;
  width: auto;
  margin-top: .5rem;
  padding: .8rem;
  border: 1px solid var(--input);
  border-radius: var(--radius);
  font-weight: 600;
  cursor: pointer;
}
.approve input { margin: 0 }
.approve:has(:checked) {
  border-color: var(--method);
  background: color-mix(in srgb, var(--method) 14%, transparent);
  box-shadow: 0 0 0 1px var(--method);
}

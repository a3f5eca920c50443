.thermometer { grid-column: 1 / -1; display: flex; flex-wrap: wrap; justify-content: space-between; align-items: start; gap: 0.75rem 1.25rem }
.thermometer > form, .latest { display: flex; flex-wrap: wrap; align-items: center; gap: 0.6rem }
.thermometer form { max-width: none }
label { display: flex; align-items: center; justify-content: space-between; gap: 0.6rem }
.thermometer label input { flex: none; width: 6.5rem; font-size: 1.6rem; font-weight: 600; text-align: center }

@media (max-width: 40rem) {
  .thermometer form, .latest { flex: 1 1 100% }
  label, .latest p { flex: 1 1 0 }
  label { display: grid; justify-content: stretch; gap: 0.2rem; white-space: nowrap }
  .thermometer label input { width: 100% }
  .thermometer button { align-self: end }
}

.thermometer { grid-column: 1 / -1; display: flex; flex-wrap: wrap; justify-content: space-between; align-items: start; gap: 0.75rem 2rem }
form, .latest { display: flex; flex-wrap: wrap; align-items: center; gap: 0.6rem }
.thermometer form { max-width: none }
label { display: flex; align-items: center; justify-content: space-between; gap: 0.6rem }
.thermometer input { flex: none; width: 6.5rem; font-size: 1.6rem; font-weight: 600; text-align: center }
.latest strong { white-space: nowrap }

@media (max-width: 40rem) {
  form, .latest, label, button { flex: 1 1 auto }
  .latest p { flex: 1 1 min-content }
}

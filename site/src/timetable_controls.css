.slot-form { max-width: none }
.slot-form label { display: flex; flex: none; align-items: center; gap: 0.5rem; font-weight: 400 }
.slot-form select { width: auto }

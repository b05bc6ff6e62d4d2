.placing, .change { display: inline-flex; align-items: center; gap: 0.3rem }
.place { min-width: 2.2rem }
.place.main { font-weight: 700 }

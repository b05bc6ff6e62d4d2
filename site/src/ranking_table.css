.placing, .change { display: inline-flex; align-items: center; gap: 0.3rem }
.place { min-width: 2.2rem }
.place.main { font-weight: 700 }

/* A large fair's rows would otherwise bury what comes after them. */
@media screen and (width >= 48rem) {
  .rankings { max-height: 80vh }
}

.change { display: inline-flex; align-items: center; gap: 0.3rem; vertical-align: middle; white-space: nowrap }
.place { display: inline-block; min-width: 1.9rem }
.badge + .place { vertical-align: middle }
.badge.warning { margin-block: 0.15rem; white-space: normal }

/* A large fair's rows would otherwise bury what comes after them. */
@media screen and (width >= 48rem) {
  .rankings { max-height: 80vh }
}

.filters { display: grid; grid-template-columns: repeat(3, minmax(0, 1fr)); gap: 0.9rem }
span { font-weight: 500 }
small { white-space: nowrap }

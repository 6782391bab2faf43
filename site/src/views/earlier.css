.summary { display: grid; padding-block: 0.35rem; max-width: min(22rem, 75vw); text-align: start; white-space: normal }

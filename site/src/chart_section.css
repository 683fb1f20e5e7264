h2 { flex: 1 1 20rem }
small { max-width: 52rem }

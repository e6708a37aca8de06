.name { display: flex; align-items: center; gap: .5rem }

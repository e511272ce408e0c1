#evidence { padding-top: 0.5rem }
.exhibit { display: flex; flex: 1; flex-direction: column; gap: 0.6rem; margin: 0; padding: 0 }

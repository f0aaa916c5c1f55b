.share { display: flex; flex: none; align-items: center; gap: 0.5rem; font-size: 0.85rem }
.share input { inline-size: 4rem; text-align: center }
#about-shares { margin: 0; font-size: 0.9rem }

table { font-size: 0.8rem }
th, td { padding: 0.25rem 0.4rem }

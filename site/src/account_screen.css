form { max-width: 30rem }

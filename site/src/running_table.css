.running { max-width: 40rem }

.topic-title { flex: 1 }
textarea { min-height: 8rem }

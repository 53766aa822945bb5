{
  "machines": [
    {
      "name": "nuc",
      "memory_mb": 8192,
      "hardware": [
        "gpu"
      ]
    },
    {
      "name": "pi",
      "memory_mb": 2048,
      "hardware": [
        "zigbee"
      ]
    },
    {
      "name": "nas",
      "memory_mb": 4096,
      "hardware": [
        "disks"
      ]
    }
  ],
  "services": [
    {
      "name": "dns",
      "memory_mb": 256,
      "hardware": [],
      "importance": "critical",
      "copies": 2,
      "needs_majority": false,
      "preferences": [
        "second",
        "first",
        "third"
      ]
    },
    {
      "name": "etcd",
      "memory_mb": 512,
      "hardware": [],
      "importance": "critical",
      "copies": 3,
      "needs_majority": true,
      "preferences": [
        "unranked",
        "unranked",
        "unranked"
      ]
    },
    {
      "name": "lights",
      "memory_mb": 1024,
      "hardware": [
        "zigbee"
      ],
      "importance": "high",
      "copies": 1,
      "needs_majority": false,
      "preferences": [
        "unranked",
        "unranked",
        "unranked"
      ]
    },
    {
      "name": "passwords",
      "memory_mb": 256,
      "hardware": [],
      "importance": "high",
      "copies": 1,
      "needs_majority": false,
      "preferences": [
        "first",
        "unranked",
        "second"
      ]
    },
    {
      "name": "database",
      "memory_mb": 1024,
      "hardware": [],
      "importance": "high",
      "copies": 2,
      "needs_majority": true,
      "preferences": [
        "first",
        "forbidden",
        "second"
      ]
    },
    {
      "name": "backups",
      "memory_mb": 512,
      "hardware": [
        "disks"
      ],
      "importance": "normal",
      "copies": 1,
      "needs_majority": false,
      "preferences": [
        "unranked",
        "unranked",
        "unranked"
      ]
    },
    {
      "name": "photos",
      "memory_mb": 1536,
      "hardware": [],
      "importance": "normal",
      "copies": 1,
      "needs_majority": false,
      "preferences": [
        "first",
        "unranked",
        "second"
      ]
    },
    {
      "name": "films",
      "memory_mb": 3072,
      "hardware": [],
      "importance": "low",
      "copies": 1,
      "needs_majority": false,
      "preferences": [
        "first",
        "unranked",
        "unranked"
      ]
    }
  ]
}

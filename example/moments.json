{
  "reference": "Ana",
  "tolerance_ms": 80,
  "moments": [
    {
      "name": "Clap",
      "entries": {
        "Ana": {
          "clip": "A001.MP4",
          "frame": 8145
        },
        "Ben": {
          "clip": "C0001.MP4",
          "frame": 3847
        },
        "Recorder": {
          "clip": "ZOOM0001.WAV",
          "frame": 11365687
        }
      }
    },
    {
      "name": "Door opens",
      "entries": {
        "Ana": {
          "clip": "A003.MP4",
          "frame": 12327
        },
        "Ben": {
          "clip": "C0003.MP4",
          "frame": 17283
        },
        "Recorder": {
          "clip": "ZOOM0002.WAV",
          "frame": 62232622
        }
      }
    },
    {
      "name": "First kiss",
      "entries": {
        "Ana": {
          "clip": "A003.MP4",
          "frame": 77501
        },
        "Ben": {
          "clip": "C0003.MP4",
          "frame": 69424
        },
        "Recorder": {
          "clip": "ZOOM0002.WAV",
          "frame": 166613371
        }
      }
    },
    {
      "name": "Confetti",
      "entries": {
        "Ana": {
          "clip": "A004.MP4",
          "frame": 9064
        },
        "Ben": {
          "clip": "C0004.MP4",
          "frame": 20959
        }
      }
    },
    {
      "name": "Toast",
      "entries": {
        "Ana": {
          "clip": "A005.MP4",
          "frame": 20288
        },
        "Ben": {
          "clip": "C0005.MP4",
          "frame": 14342
        },
        "Recorder": {
          "clip": "ZOOM0003.WAV",
          "frame": 75882742
        }
      }
    },
    {
      "name": "First dance",
      "entries": {
        "Ana": {
          "clip": "A006.MP4",
          "frame": 8384
        },
        "Ben": {
          "clip": "C0006.MP4",
          "frame": 10444
        },
        "Recorder": {
          "clip": "ZOOM0004.WAV",
          "frame": 28769737
        }
      }
    },
    {
      "name": "Sparklers",
      "entries": {
        "Ana": {
          "clip": "A007.MP4",
          "frame": 15471
        },
        "Ben": {
          "clip": "C0007.MP4",
          "frame": 8694
        }
      }
    }
  ]
}

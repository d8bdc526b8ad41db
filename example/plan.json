{"devices": [
  {"name": "kiosk", "version": 2, "capsules": [
    {"file": "v3.cap", "cuts": [{"mid_write": 50}, "mid_rollback"]},
    {"file": "v3.cap", "cuts": ["before_apply"]},
    {"file": "v1.cap"},
    {"file": "torn.cap"}
  ]},
  {"name": "devkit", "version": 2, "allow_downgrade": true, "capsules": [
    {"file": "v1.cap", "cuts": ["after_commit"]}
  ]}
]}

kiosk 1 v3.cap rolled-back active=2
kiosk 2 v3.cap applied active=3
kiosk 3 v1.cap rejected:downgrade active=3
kiosk 4 torn.cap rejected:bad-length active=3
devkit 1 v1.cap applied active=1

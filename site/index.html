<!doctype html>
<html lang="en">
<head>
  <meta charset="utf-8">
  <meta name="viewport" content="width=device-width, initial-scale=1">
  <title>A Table of Compass Pigeons</title>
  <meta name="description" content="Sweep a magnet over hundreds of pigeon-shaped compass needles that tug on each other.">
  <link rel="icon" href="/icon.svg">
  %SCRIPTS%
  %STYLES%
</head>
<body></body>
</html>

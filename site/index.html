<!doctype html>
<html lang="en">
<head>
  <meta charset="utf-8">
  <meta name="viewport" content="width=device-width, initial-scale=1">
  <meta name="description" content="A crate puzzle in which spinning wheels turn every shove through a right angle, so that one push snakes around the room.">
  <meta name="theme-color" content="#11151f">
  <title>The Gyroscope Warehouse</title>
  <link rel="icon" href="favicon.svg">
  %SCRIPTS%
  %STYLES%
</head>
<body></body>
</html>

<!doctype html>
<html lang="en">
<head>
  <meta charset="utf-8">
  <meta name="viewport" content="width=device-width, initial-scale=1">
  <title>Clap at the Stairway</title>
  <meta name="description" content="Aim one clap into a plaza of steps and walls, and hear the echo that its paths make.">
  %SCRIPTS%
  %STYLES%
</head>
<body></body>
</html>

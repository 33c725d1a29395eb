<!doctype html>
<html lang="en" class="dark">
<head>
  <meta charset="utf-8">
  <meta name="viewport" content="width=device-width, initial-scale=1">
  <title>Scribble a Jig</title>
  <meta name="description" content="Scribble on a plank, and a wooden doll dances your shading.">
  <meta name="theme-color" content="#132c2e">
  <link rel="icon" href="/icon.svg">
  %SCRIPTS%
  %STYLES%
</head>
<body></body>
</html>

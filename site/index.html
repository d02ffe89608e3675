<!doctype html>
<html lang="en">
<head>
  <meta charset="utf-8">
  <meta name="viewport" content="width=device-width, initial-scale=1">
  <meta name="description" content="A word puzzle. Pair elderly long words at a dance by finding the childhood word inside them both.">
  <meta name="theme-color" content="#21132b">
  <link rel="icon" href="icon.svg">
  <title>The Reunion of Long Words</title>
  %SCRIPTS%
  %STYLES%
</head>
<body></body>
</html>

<!doctype html>
<html lang="en">
<head>
  <meta charset="utf-8">
  <meta name="viewport" content="width=device-width, initial-scale=1">
  <title>The Face on the Penny</title>
  <meta name="description" content="A game about a queen who is recognized only where the money still looks like her.">
  <meta name="theme-color" content="#12241d">
  <link rel="icon" href="/penny.svg">
  %SCRIPTS%
  %STYLES%
</head>
<body></body>
</html>

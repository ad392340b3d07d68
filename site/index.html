<!doctype html>
<html lang="en">
<head>
  <meta charset="utf-8">
  <meta name="viewport" content="width=device-width, initial-scale=1">
  <title>The Very Polite Kappa</title>
  <meta name="description" content="A one-button festival game. Toss the water, bow beneath it, and rise for the catch.">
  <meta name="theme-color" content="#18122e">
  <link rel="icon" href="/icon.svg">
  %SCRIPTS%
  %STYLES%
</head>
<body></body>
</html>

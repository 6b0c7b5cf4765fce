<!doctype html>
<html lang="en">
<head>
  <meta charset="utf-8">
  <meta name="viewport" content="width=device-width, initial-scale=1">
  <meta name="description" content="He ironed his shirt without taking it off. Deduce the order from the creases.">
  <link rel="icon" href="/icon.svg">
  <title>The Great Self-Ironing Man</title>
  %SCRIPTS%
  %STYLES%
</head>
<body></body>
</html>

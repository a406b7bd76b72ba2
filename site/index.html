<!doctype html>
<html lang="en">
<head>
  <meta charset="utf-8">
  <meta name="viewport" content="width=device-width, initial-scale=1">
  <title>The Melting Crossing</title>
  <meta name="description" content="Lead five travelers over lettered ice by spelling their paths. Every step thins the bridge for those still waiting.">
  <meta name="theme-color" content="#081226">
  <link rel="icon" href="/icon.svg">
  %SCRIPTS%
  %STYLES%
</head>
<body></body>
</html>

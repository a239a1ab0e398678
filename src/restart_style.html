<style>
.key.restart { fill: #a3124a }
.arrow.restart { color: #a3124a }
</style>
